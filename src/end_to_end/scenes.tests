// Scenes that the tests of several subjects use.

pub const two_wells = """
  frame 0 0 -50 100 100 20
  well village casing 20 30 12 -24 1.5
  well harbor casing 80 10 5 -45 1.5
  material casing #202020 100%
  material land #90c838 24%
  material water_table #40e0ff 20%
  material clay #f07820 30%
  material salt #1058c8 30%
  triangle land 0 0 10  100 0 10  0 100 10
  triangle water_table 0 0 1  100 0 0  0 100 1
  triangle clay 0 0 -10  100 0 -30  0 100 -10
  triangle salt 0 0 -48  100 0 -8  0 100 -48
  """

// Its last line still needs the well's numbers.
pub const school = "frame 0 0 -10 10 10 0\nmaterial casing #202020 50%\nwell school casing"
