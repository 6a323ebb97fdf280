# The standard stages, with an apprentice who may only prime and a master who only does the finish.
stage priming     8 in steps of 4
stage outlining  14
stage coloring   26
stage lacquering 12 in steps of 4

# Seconds for a unit of priming, outlining, coloring and lacquering, or - if they aren't trained.
painter Asha    54
painter Bilal   90  -  -  -
painter Chandra 36 36 36  -
painter Dawood   -  - 72 40

walk 1
