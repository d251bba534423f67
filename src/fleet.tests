// Vehicles for the tests to wash.

pub const van = """
  section 1000 300:0 1100:1800
  section 4000 300:0 2000:1900
  fitting mirror 1100..1200 -1200..-950 1300..1600
  fitting mirror 1100..1200 950..1200 1300..1600
  fitting beacon 2500..2700 -100..100 2000..2200
  """
