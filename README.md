# Adaptive Sailing Series Standings

An HTTP service that turns finish times into season standings for sailors who change boats and crews.
