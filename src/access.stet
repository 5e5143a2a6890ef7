// Who may see and do what. Queries and mutations get their rows from these functions, and don't
// test the user themselves.
