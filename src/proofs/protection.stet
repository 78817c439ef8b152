// Why doubling can't turn a no into a yes that isn't weak: that yes is out of reach when the
// question is asked, and no press changes that.
part of protection

spec fn is_out_of_reach(
  question: Confirmation,
  yes: [KeyId],
  typed: [KeyId],
  last: KeyId,
  rest: [KeyId],
) -> Bool {
  not typed.is_prefix_of(yes) or not can_finish(question, yes, typed.size, last, rest)
}

// Neither a spare press nor the next key brings a yes within reach.
proof fn stays_out_of_reach(
  question: Confirmation,
  yes: [KeyId],
  typed: [KeyId],
  last: KeyId,
  rest: [KeyId],
) {
  require question.has_answer_beginning(yes), is_out_of_reach(question, yes, typed, last, rest)

  claim is_out_of_reach(question, yes, typed + [last], last, rest)
  claim if rest.first() is some(key) {
    is_out_of_reach(question, yes, typed + [key], key, rest[1..])
  }

  claim if rest.first() is some(key)
      and typed.size < yes.size
      and question.otherwise == :ignore
      and not question.has_answer_beginning(typed + [key]) {
    is_out_of_reach(question, yes, typed, key, rest[1..])
  }
}
