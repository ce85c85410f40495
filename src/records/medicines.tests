import ../records { problems_of, read_rows }

test "a medicine with no withdrawal days, or with two, is refused" {
  expect problems_of(() => read_rows(treatments: "reds,tonic,1970-01-03,\n"))
    == ["t, line 2: tonic isn't in the medicines file"]
  expect problems_of(() => read_rows(medicines: "Wormer,7\nwormer,7\nWORMER,2\n"))
    == ["m, line 4: WORMER is listed above with different withdrawal_days"]
}

test "an invisible character can't give a medicine a second, shorter period" {
  expect problems_of(() => read_rows(medicines: "Wor\u{ad}mer,10\nWormer,0\n"))
    == ["m, line 3: Wormer is listed above with different withdrawal_days"]
}
