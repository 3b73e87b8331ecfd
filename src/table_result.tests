test "a record that an older release saved starts from \"not played\" only if it's a clearing" {
  is_clearing = each(false, true)
  older = Ruling {
    director: "Di",
    at: Moment.epoch(),
    old_score: none,
    new_score: none,
    reason: "",
    is_clearing,
  }

  expect older.before() == if is_clearing { OldResult.not_played } else { OldResult.no_result }
  expect older.after() == if is_clearing { NewResult.cleared } else { NewResult.not_played }
  expect Ruling { ..older, old_score: :points(90) }.before() == :score(:points(90))
}
