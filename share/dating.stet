// How old a marker layer is taken to be. A form shows the message that follows each `where`.

// Calendar years before 1950 (BP), so an eruption since then has a negative age.
pub type Age = Int where -1_000 <= it <= 5_000_000, "Enter whole years BP, up to 5,000,000."

pub type Uncertainty = Int where 0 <= it <= 5_000_000, "Enter whole years, from 0 to 5,000,000."

pub type Source = Text
  where not it.is_blank() and it.char_count() <= 500, "Cite a source, in up to 500 characters."

pub data Dating { age: Age, uncertainty: Uncertainty, source: Source }

pub const year_of_age_zero = 1950

pub fn is_in_the_future(age: Age, this_year: Int) -> Bool { year_of_age_zero - age > this_year }

pub fn Dating.text(self) -> Text { "{@age.with_commas()} ± {@uncertainty.with_commas()} BP" }

expect not is_in_the_future(-77, 2027) and is_in_the_future(-78, 2027)
expect Dating { age: 12_121, uncertainty: 114, source: "GICC05" }.text() == "12,121 ± 114 BP"
