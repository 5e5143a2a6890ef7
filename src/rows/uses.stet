// When a person has lately asked a question or sent one on. Each of those is a *use*. Times that no
// longer count are dropped at their next.
pub data Uses { times: List<Moment> }
