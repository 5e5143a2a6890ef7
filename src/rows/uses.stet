// When a person has lately asked a question, sent one on or moved one. Each of those is a *use*.
// Times that no longer count are dropped at their next.
pub data Uses { times: List<Moment> }
