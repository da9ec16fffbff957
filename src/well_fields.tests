// Scenes whose wells crowd one another's names, for other tests to draw.

pub const five_in_a_row = """
  frame 0 0 -100 1000 1000 0
  material c #ff0000 100%
  well school c 480 500 -50 -90 0.1
  well hotel c 492 500 -50 -90 0.1
  well harbor c 504 500 -50 -90 0.1
  well village c 516 500 -50 -90 0.1
  well clinic c 528 500 -50 -90 0.1
  """

pub const scattered = """
  frame -1000 -1000 -85 1000 1000 -5
  exaggerate 9
  background #0a1018
  material land #90c838 24%
  material limestone #d8c090 12%
  material clay #f07820 30%
  material basalt #48423e 100%
  material seawater #1058c8 20%
  material water_table #40e0ff 12%
  material base_of_fresh_water #00d0f0 34%
  material well #202020 100%
  material fresh_intake #40ff40 100%
  material salty_intake #ff2828 100%
  well village well  -430.00 -330.00 17.144 -24 11
  well school well  -60.00 -330.00 19.477 -30 11
  well hotel well  330.00 -250.00 16.966 -31 11
  well harbor well  700.00 -120.00 12.878 -56 11
  well PW-1 well -84.1 230.5 25 -21.8 5
  well PW-2 well -203.4 205.2 25 -37.5 5
  well PW-3 well -292.0 -29.3 25 -55.3 5
  well PW-4 well -31.6 130.3 25 -38.4 5
  well PW-5 well -199.5 94.2 25 -37.7 5
  well PW-6 well -211.5 36.2 25 -12.7 5
  well PW-7 well -181.7 87.0 25 -58.7 5
  well PW-8 well -405.8 45.2 25 -40.9 5
  well PW-9 well -180.4 192.2 25 -58.5 5
  well PW-10 well -182.9 195.1 25 -35.2 5
  well PW-11 well -193.1 164.8 25 -49.1 5
  well PW-12 well -272.1 118.7 25 -58.9 5
  well PW-13 well 405.1 56.5 25 -27.9 5
  well PW-14 well -376.9 492.5 25 -17.0 5
  well PW-15 well -454.9 -167.3 25 -23.9 5
  well PW-16 well 253.4 436.4 25 -38.9 5
  well PW-17 well 396.0 170.3 25 -44.8 5
  well PW-18 well 105.1 382.5 25 -17.7 5
  well PW-19 well 6.3 89.0 25 -58.3 5
  well PW-20 well -308.7 297.4 25 -39.3 5
  well PW-21 well -392.4 48.8 25 -24.8 5
  well PW-22 well 209.4 -125.3 25 -38.1 5
  well PW-23 well 10.1 278.4 25 -34.0 5
  well PW-24 well -128.1 -10.3 25 -58.5 5
  """
