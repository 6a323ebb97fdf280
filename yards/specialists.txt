# Painters who are each good at different stages, and a primer that goes on in one long coat.
# Slowest first is no longer the best order.
stage priming    10 in steps of 10
stage outlining  16
stage coloring   22
stage lacquering 12 in steps of 6

# Seconds for a unit of priming, outlining, coloring and lacquering.
painter Asha     40  90  60  50
painter Bilal    80  35  70  90
painter Chandra  60  70  30  60
painter Dawood   70 110  80  25
painter Esha     55  55  55  55

walk 2
