// Writes a length as it's read off a rule.

pub const sixty_fourths_per_inch = 64

// Returns whole inches and a fraction in its lowest terms, such as "4 11/16" for 300.
pub fn text(sixty_fourths: Size) -> Text {
  (whole, rest) = (sixty_fourths / sixty_fourths_per_inch, sixty_fourths % sixty_fourths_per_inch)
  if rest == 0 { return "{whole}" }

  common = rest.gcd(sixty_fourths_per_inch)
  fraction = "{rest / common}/{sixty_fourths_per_inch / common}"
  if whole == 0 { fraction } else { "{whole} {fraction}" }
}
