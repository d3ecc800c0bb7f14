# typeahead

A kernel input dispatcher that holds typed-ahead events through focus changes, boosts the task that
must read them and copes with tasks that hang.
