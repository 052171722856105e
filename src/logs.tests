import ./rows { readings_of }

fn readings_in(log: [u8], scale: Scale) -> List<Reading> { readings_of(parse(log, scale)) }

test "columns are separated by spaces, tabs or commas" {
  expect readings_in(each("1.5 2", "1.5\t 2\n", "1.5,2", " 1.5 , 2 \r\n", "1.5 2\r\n"), :flux)
    == [Reading { time: 1.5, flux: 2.0 }]
}

test "comments, blank lines and a byte-order mark aren't readings" {
  expect readings_in("\u{feff}# time, flux\n\n \r\n1 2 # hazy, windy\n", :flux)
    == [Reading { time: 1.0, flux: 2.0 }]
  expect readings_in("", :flux).is_empty()
}

test "readings are put in order of time, and ties are kept" {
  expect readings_in("3 1\n-1 2\n3 3\n2 4", :flux).map(reading => reading.flux)
    == [2.0, 4.0, 1.0, 3.0]
}

test "an uncertainty becomes a weight" {
  expect readings_in("1 100 2", :flux) == [Reading { time: 1.0, flux: 100.0, weight: 2500.0 }]
}

test "five magnitudes more is a hundred times fainter" {
  readings = readings_in("1 7 0.01\n2 12 0.01", :magnitude)
  expect (readings[0].flux / readings[1].flux).is_near(100.0, 1e-9)

  // A hundredth of a magnitude is 0.921% of the flux.
  expect (1.0 / readings[0].weight.sqrt()).is_near(0.00921, 1e-6)
}

fn problem_with(line: Str, scale: Scale = :flux) -> Problem? {
  _ = readings_in("# a heading\n1 1\n{line}\n2 1", scale) catch e {
    expect e.number == 3
    return e.problem
  }

  none
}

test "a damaged line is refused by its number" {
  expect problem_with(each("5", "1 2 3 4", "1,2,3,")) == :bad_columns
  expect problem_with(each("time flux", "nan 1", "2e8 1", ",1")) == :bad_time
  expect problem_with(each("1 0", "1 -2", "1 inf", "1 1e31", "1,,2", "1,5 2,5")) == :bad_flux
  expect problem_with(each("1 99.999", "1 x"), :magnitude) == :bad_magnitude
  expect problem_with(each("1 1 0", "1 1 -1", "1,1,")) == :bad_uncertainty
  expect problem_with("1 1 0.1") == :mixed_columns
}

test "every reading that's written is read back" (rows: List<(Time, Flux)>) {
  log = rows.map(((time, flux)) => "{time} {flux}").join("\n")
  expect readings_in(log, :flux).map(reading => (reading.time, reading.flux))
    == rows.sorted_by(row => row.0).map(((time, flux)) => (time, F64(flux)))
}
