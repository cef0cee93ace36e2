// What a reporter counts as a story, beyond a difference that's larger than its margin.
import json { Json }
import ./fraction { Fraction }

pub type YearsBack = Int where 1 <= it <= 50

// A percentage.
pub type Confidence = Int where it is 90 | 95 | 99, "must be 90, 95 or 99"

// A count for a count, and percentage points for a rate.
pub type LeastSize = Decimal(2) where 0 <= it <= 100_000_000_000

// Without `years_back`, a watch that compares years takes the closest earlier release.
pub data Terms {
  years_back: YearsBack? = none,
  confidence: Confidence = 90,
  at_least: LeastSize = 0,
}

// Posted margins are the Census Bureau's.
pub const posted_confidence: Confidence = 90

// How many standard errors a margin spans, in thousandths.
pub table z_score(confidence: Confidence) -> Int {
  90   => 1_645
  95   => 1_960
  else => 2_576
}

// What a posted margin is multiplied by, or none if it's wide enough as it is.
pub fn Terms.widening(self) -> Fraction? {
  if @confidence == posted_confidence { return none }
  Fraction(z_score(@confidence), z_score(posted_confidence))
}

pub fn Terms.least_size(self) -> Fraction { Fraction(@at_least.units, 100) }

// Terms as a request gives them. One that's null or left out has its default.
pub data SentTerms { years_back: YearsBack?, confidence: Confidence?, at_least: LeastSize? }
pub SentTerms is Json

pub fn SentTerms.with_defaults(self) -> Terms {
  usual = Terms {}
  Terms {
    years_back: @years_back,
    confidence: @confidence else usual.confidence,
    at_least: @at_least else usual.at_least,
  }
}

pub data TermsView is Json { years_back: Int?, confidence: Int, at_least: F64 }

pub fn Terms.view(self) -> TermsView {
  TermsView { years_back: @years_back, confidence: @confidence, at_least: @least_size().to_float() }
}
