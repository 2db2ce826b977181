import time

pub fn date(text: Str) -> time.Date { time.Date.parse(text) else panic("{text} isn't a date") }
