// A phase's harmonics, and what they add to the neutral.
import ./phasor { Sinusoid }

pub type Percent = Decimal(1)

// Total harmonic distortion: the harmonic current as a share of the fundamental.
pub type Thd = Percent where 0 <= it <= 500

pub const lowest_order = 2
pub const highest_order = 63
pub type Order = Int where lowest_order <= it <= highest_order

// An order that's left out is 0 A.
pub type Spectrum = Map<Order, Sinusoid>

// What a card says of a phase's harmonics.
pub type Harmonics = listed(Spectrum) | thd(Thd) | unreadable | not_given

pub data Phase { fundamental: Sinusoid, harmonics: Harmonics = :not_given }
