# The yard that paintline uses when it isn't given one.

# Primer and lacquer go on in coats, and a coat can't be interrupted.
stage priming     8 in steps of 4
stage outlining  14
stage coloring   26
stage lacquering 12 in steps of 4

# Seconds for one unit of work.
painter Asha    54
painter Bilal   90
painter Chandra 36
painter Dawood  72

# Seconds to walk back past one unit.
walk 1
