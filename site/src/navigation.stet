// Which screen is showing, and whose application is open over it.
import ./desk

pub table Screen | label: Str {
  reading        | "Read"
  applicants     | "Applicants"
  marks          | "Marks"
  awards         | "Awards"
}

pub var screen = Screen.reading
pub var opened: Size? = none

pub fn go_to(next: Screen) {
  (@screen, @opened) = (next, none)
  Window.scroll_to("top")
}

pub fn open_applicant(who: Size) { @opened = who }
pub fn close_applicant() { @opened = none }

task begin_at_the_reading {
  restart on desk.id

  go_to(:reading)
}
