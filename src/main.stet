import ./calendar

fn main() { Console.print("A year has {calendar.days_in_year} days.") }
