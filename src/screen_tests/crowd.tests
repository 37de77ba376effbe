// A shop in which one request, or one day of cover, affects more people than a screen can name.

// Ana asks for leave from Monday 5 July until `last`. She's the only baker, so any later Monday
// would be short. Each of the `others` asks for a day that they could have only if she were in.
// They work just on that weekday, so Monday's roster doesn't name them.
pub data Crowd {
  others: List<Text>,
  depends_on: Reliance = :her_working,
  last: Text = "2027-07-09",
  allowance: Int = 99,
  extra_skill: Text = "",    // a skill of Ana's that isn't a role
  helpers: List<Text> = [],  // each has a day of spare cover, which nobody depends on
}

// The others' requests are waiting, except in the last case, where they've been approved.
pub table Reliance | weekday: Str | date: Str {
  her_working      | "Tue"        | "2027-07-06"
  her_cover        | "Sat"        | "2027-07-10"
  booked_on_cover  | "Sat"        | "2027-07-10"
}

// As in "P10", with no name inside another.
pub fn short_names(count: Size, letter: Str = "P") -> List<Text> {
  require count <= 90

  List.filled_by(count, at => "{letter}{at + 10}")
}

// As in "Number007".
pub fn long_names(count: Size) -> List<Text> {
  List.filled_by(count, at => "Number{at.zero_pad(3)}")
}

// Returns each file's name and text.
pub fn Crowd.files(self) -> List<(Text, Text)> {
  (weekday, date) = (@depends_on.weekday, @depends_on.date)
  is_booked = @depends_on is :booked_on_cover
  ana = "Ana,Baker; Till; {@extra_skill},Mon-Fri,{@allowance}"
  people =
    @others.map(name => "{name},Till,{weekday},9") + @helpers.map(name => "{name},Till,Tue,9")
  asked = @others.map(name => "{name},{date},{date},2027-05-02")
  roles = [
    "Till,{if is_booked { 1 } else { @others.size }},{weekday},,",
    "Baker,1,Mon,2027-07-06,2027-12-31",
  ]
  decisions = if is_booked { asked.map(row => "{row},approved,,,") } else { [] }
  var cover = @helpers.map(name => "{name},2027-07-11")
  if @depends_on is not :her_working { cover.insert(0, "Ana,{date}") }

  [
    ("people.csv", sheet("name,skills,works,allowance", [ana] + people)),
    ("roles.csv", sheet("role,needed,days,first,last", roles)),
    ("holidays.csv", sheet("date,name,workplace", [])),
    (
      "requests.csv",
      sheet("name,first,last,received", ["Ana,2027-07-05,{@last},2027-05-01"] + asked),
    ),
    (
      "decisions.csv",
      sheet("name,first,last,received,outcome,offer_first,offer_last,reply", decisions),
    ),
    ("cover.csv", sheet("name,date", cover)),
  ]
}

fn sheet(headings: Str, rows: [Text]) -> Text { "{headings}\n{rows.join("\n")}\n" }
