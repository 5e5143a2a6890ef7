// When a person has lately asked a question or sent one on. Each of those is a *use*.

// How many uses may count at once, and for how long each one does.
pub const uses_per_day = 20
pub const use_lasts = 24h

// Times that no longer count are dropped at the person's next use.
pub data Uses { times: List<Moment> }
