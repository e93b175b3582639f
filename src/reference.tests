// What the tests share. They take the standard library's integers as the reference, though the
// program itself never uses those.
import big { Integer }
import random
import ./bigint { Big }

// Limbs at the ends of their range make carries run a long way.
pub type Texture = noise | extremes | all_ones | single_bit

// A recipe for a number, so that generated numbers can be long.
pub data Sample { is_negative: Bool, limb_count: u8, texture: Texture, seed: u16 }

pub fn Sample.number(self) -> Big {
  var rng = random.new(@seed), total = bigint.zero
  for i in 0..2 * Int(@limb_count) {
    half_limb = match @texture {
      :noise => rng.below(1 << 32)
      :extremes => [0, 0, 1, 1 << 31, (1 << 32) - 1, (1 << 32) - 1][rng.below(6)]
      :all_ones => (1 << 32) - 1
      :single_bit => if i == 0 { 1 << rng.below(32) } else { 0 }
    }

    total = total.shifted(32).plus(Big(half_limb))
  }

  if @is_negative { total.negated() } else { total }
}

pub fn to_reference(n: Big) -> Integer {
  Integer.from_sign_and_magnitude(n.is_negative, big.Nat.from_limbs(n.magnitude))
}
