import big { Nat }
import random

// The last two have the largest digits that a transform can be given, and so its largest errors.
type Texture = noise | extremes | all_ones | mostly_zeros | loudest | alternating

fn sample(size: Size, texture: Texture, seed: Int) -> List<u64> {
  var rng = random.new(seed)
  List.filled_by(size, i => match texture {
    :noise => (u64(rng.below(1 << 32)) << 32) | u64(rng.below(1 << 32))
    :extremes => [u64(0), 1, 1 << 63, u64.max_value()][rng.below(4)]
    :all_ones => u64.max_value()
    :mostly_zeros => u64(i == seed % size or i == 0)
    :loudest => 0x7fff_7fff_7fff_7fff
    :alternating => 0x7fff_8000_7fff_8000
  })
}

fn expect_product(out: [u64], a: [u64], b: [u64]) {
  expect out.size == a.size + b.size
  expect Nat.from_limbs(copy out) == Nat.from_limbs(copy a).mul(Nat.from_limbs(copy b))
}

type Length = Int where 0 <= it <= 700

test "products and squares match the reference" (
  sizes: [Length; 2],
  textures: [Texture; 2],
  seed: u16,
) {
  (a, b) = (sample(sizes[0], textures[0], seed), sample(sizes[1], textures[1], Int(seed) + 1))
  expect_product(product(a, b), a, b)
  expect_product(square(a), a, a)
}

test "a product is right as it fills a transform, and as it wraps around" {
  (size, texture) = (each(62, 63, 64, 65, 79, 191, 192, 290), each(Texture.all))
  (a, b) = (sample(size + each(0, 1), texture, 1), sample(size, texture, 2))
  expect method_for(a.size, b.size) is :whole(_)
  expect_product(product(a, b), a, b)
}

test "a long factor is taken in chunks" {
  (size, texture) = (each(12, 60), each(Texture.all))
  (a, b) = (sample(1000, texture, 1), sample(size, texture, 2))
  expect method_for(a.size, b.size) is :in_chunks(_)
  expect_product(product(a, b), a, b)
}

test "every size of transform is right" {
  set_time_limit(120s)
  count = each(fourier.group_counts)
  (a, b) = (sample(count * group_limbs - 100, :noise, 1), sample(99, :noise, 2))
  residue = fourier.product(b, a, count) else panic("it's exact")
  expect_product(unwrapped(residue, a, b), a, b)
}

test "the loudest digits are exact up to the error bound, and are split beyond it" {
  set_time_limit(120s)
  (size, is_transformed) = each((5040, true), (5050, false))
  a = sample(size, :loudest, 1)
  expect (fourier.square(a, 96) is not none) == is_transformed
  expect (fourier.product(a, a, 96) is not none) == is_transformed
  expect_product(square(a), a, a)
}

test "splitting by halves matches the reference" (sizes: [u8; 2], texture: Texture, seed: u16) {
  a = sample(Int(sizes[0]) + sizes[1], texture, seed)
  b = sample(sizes[1], texture, Int(seed) + 1)
  expect_product(by_halves(a, b), a, b)
}

fn expect_residue(found: Residue?, a: [u64], b: [u64]) {
  residue = found else panic("the factors are too short to be refused")
  (room, whole) = (residue.limbs.size, Nat.from_limbs(a).mul(Nat.from_limbs(b)))
  missing = whole.to_integer()
    .sub(Nat.from_limbs(residue.limbs).to_integer())
    .sub(big.Integer.from_int(residue.carry).shl(64 * room))
  modulus = Nat.from_u64(1).shl(64 * room).add(Nat.from_u64(1))
  expect missing.magnitude.div_rem(modulus)?.remainder == Nat.zero()
  expect residue.carry.abs() < 1 << 62
  if a.size + b.size < room { expect Nat.from_limbs(residue.limbs) == whole }
}

// If `transform_is_exact` were false for any input, even one that `product` never passes, the
// claims that start with it would say nothing.
test "what the proofs assume of the transform holds for any factors that it takes" (
  sizes: [u16; 2],
  textures: [Texture; 2],
  seed: u16,
) {
  count = each(1, 2, 3)
  room = count * group_limbs
  a = sample(each(sizes[0] % room, room - 1), textures[0], seed)
  b = sample(each(sizes[1] % room, room - 1), textures[1], Int(seed) + 1)
  expect_residue(fourier.product(a, b, count), a, b)
  expect_residue(fourier.square(a, count), a, a)
  if b.size < room - 1 {
    expect_product(fourier.product_in_chunks(a, b, count) else panic("it's exact"), a, b)
  }
}
