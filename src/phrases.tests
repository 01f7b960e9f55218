test "times are read on either clock" {
  expect time_of_day("00:00") == 0 and time_of_day("23:59") == 1439
  expect time_of_day("9:05am") == 545 and time_of_day("1:30 PM") == 810
  expect time_of_day("00:10") == 10 and time_of_day("12:10pm") == 730
}

test "an ambiguous or impossible time is refused" {
  text = each("1:30", "9:30", "24:00", "09:60", "09:5", "13:00pm", "0:30am", "09:00:30", "0900", "")
  expect time_of_day(text) fails BadPhrase { .. }
}

// Returns the minute that's read, or else the reason why not.
fn reading_of(text: Str) -> Text { "{time_of_day(text) catch e { return e.message }}" }

test "every minute of the day can be written, but not in a way that's easily 12 hours out" {
  for hour in 0..24 {
    for minute in 0..60 {
      meant = "{hour * 60 + minute}"
      minutes_text = minute.zero_pad(2)
      if hour is not 1..=6 {
        expect reading_of("{hour.zero_pad(2)}:{minutes_text}") == meant
      }

      on_dial = (hour + 11) % 12 + 1
      for bare in ["{on_dial.zero_pad(2)}:{minutes_text}", "{on_dial}:{minutes_text}"] {
        for ending in if hour < 12 { ["am", " AM"] } else { ["pm", " PM"] } {
          reading = reading_of(bare + ending)
          if hour == 0 {
            expect reading.ends_with("write 00:{minutes_text} or 12:{minutes_text}pm")
          } else {
            expect reading == meant
          }
        }

        if on_dial <= 6 {
          expect reading_of(bare).ends_with("write {bare}am or {bare}pm")
        }
      }
    }
  }
}

test "minutes are whole and in range" {
  expect minutes("0") == 0 and minutes("525600") == 525_600
  expect minutes(each("-1", "7.5", "", "525601", "99999999999999999999")) fails BadPhrase { .. }
}

test "a side is a team, a game's result or a standing" {
  expect matchup("Winner of SF 1 VS loser of SF2") == [:winner_of("SF 1"), :loser_of("SF2")]
  expect matchup("2nd in A vs 11th in Pool B") == [:standing(2, "A"), :standing(11, "Pool B")]
  expect matchup("1st Avenue FC vs 東京 in Red") == [:team("1st Avenue FC"), :team("東京 in Red")]
  expect matchup(each("Lions", "Lions vs", "Lions v Tigers")) fails BadPhrase { .. }
}

test "a team's name can't be one that a game would misread" {
  expect team_name("Winners") == "Winners"
  expect team_name(each("winner of G1", "1st in A", "Us vs Them", "", "a:b")) fails BadPhrase { .. }
}

test "a standing reads back as it's written" (position: Position) {
  expect side("{ordinal(position)} in A") == :standing(position, "A")
}

expect [1, 2, 3, 4, 12, 21, 113].map(n => ordinal(n)).join(" ") == "1st 2nd 3rd 4th 12th 21st 113th"
expect items("Red \u{a0} Lions ,\tTigers") == ["Red Lions", "Tigers"]
