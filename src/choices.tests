const setup = Setup { shape: :square, cells: 8, time_step: 0.25, steps: 1 }

fn problem(words: List<Text>) -> Text {
  _ = read_all(words, setup) catch refused { return refused.message }
  "none"
}

expect read_all([], setup).size == 5

expect read_all(["Adébáyọ̀ = c, 1-c, 0", "fromm"], setup)
  == [Scheme { name: "Adébáyọ̀", weights: [0.25, 0.75, 0.0] }, Classic.fromm.scheme(0.25)]

expect problem(["0.5,0.5,0"]).starts_with("there's no scheme called \"0.5,0.5,0\". See --list")
expect problem(["a=1", "a=0,1,0"]) == "two schemes are called a"
expect problem([each("=1", "a\nb=1", "a\tb=1")]).starts_with("your scheme needs a printable name")
expect problem(["upwind=1"]) == "upwind: a classic scheme has that name"
expect problem(["a=2c,0,0"]) == "a: expected a comma, or one of + - * / ^, at \"c,0,0\""
expect problem(["a=1,0,"]) == "a: expected a number, c or (, at the end"
expect problem(["a={"-".repeat(999)}1"]) == "a: a formula is nested too deeply"

expect problem(["a=0,{each("1/(4*c-1)", "0/0", "(-1)^c")},0"])
  == "a: weight 2 isn't a finite number when c is 0.25"

expect problem(["a=c,1-c"]) == "a: give an odd number of weights, with the cell's own in the middle"
expect problem(["a=0,0,0,0,1,0,0,0,0"]) == "a: it has 9 weights, but the ring has only 8 cells"
