// The numbers of `random.new(0)`, from any point in their sequence, so that several cores can each
// draw their own part of it. The generator is xoshiro256**, seeded by SplitMix64.

pub type Dice {
  a: u64,
  b: u64,
  c: u64,
  d: u64,
  pub readonly redraws: Int = 0,  // So many calls of `below` have used up an extra number.
}

fn split_mix(step: u64) -> u64 {
  var z = step *% 0x9e37_79b9_7f4a_7c15
  z = (z ^ z >> 30) *% 0xbf58_476d_1ce4_e5b9
  z = (z ^ z >> 27) *% 0x94d0_49bb_1331_11eb
  z ^ z >> 31
}

inline fn Dice.peek(self) -> u64 { (@b *% 5).rotate_left(7) *% 9 }

pub inline fn Dice.advance(edit self) {
  shifted = @b <<% 17
  @c ^= @a
  @d ^= @b
  @b ^= @c
  @a ^= @d
  @c ^= shifted
  @d = @d.rotate_left(45)
}

inline fn Dice.next(edit self) -> u64 {
  number = @peek()
  @advance()
  number
}

// Returns a number from 0 to `limit - 1`, by Lemire's method.
pub inline fn Dice.below(edit self, limit: u64) -> u64 {
  loop {
    number = @next()
    rest = number *% limit
    if rest >= limit or rest >= (0 -% limit) % limit { return number.mul_high(limit) }
    @redraws += 1
  }
}

// If this is true, `below(limit)` would advance once and return at least `least`.
pub inline fn Dice.is_surely_at_least(self, least: u64, limit: u64) -> Bool {
  number = @peek()
  number.mul_high(limit) >= least and number *% limit >= limit
}

// A step is a linear map on the state's 256 bits. So by the Cayley-Hamilton theorem, n steps are a
// sum of the first 256, whose terms are those of x^n modulo the map's characteristic polynomial.
// A polynomial here has a bit for each term, from the lowest, and this one also has x^256.
const characteristic: [u64; 4] = [
  0x9d11_6f2b_b0f0_f001,
  0x0280_002b_cefd_1a5e,
  0x04b4_edcf_2625_9f85,
  0x0003_c03c_3f3e_cb19,
]

// Returns the dice as they are after so many numbers.
pub fn Dice.after(draws: Int) -> Dice {
  var power: [u64; 4] = [1, 0, 0, 0]
  for bit in reverse 0..u64(draws).bit_width() {
    power = product(power, power)
    if (draws >> bit) & 1 == 1 { power = times_x(power) }
  }

  var dice = Dice { a: split_mix(1), b: split_mix(2), c: split_mix(3), d: split_mix(4) }
  var sum = [u64(0); 4]
  for term in 0..256 {
    add_if(edit sum, [dice.a, dice.b, dice.c, dice.d], power[term / 64] >> (term % 64))
    dice.advance()
  }

  Dice { a: sum[0], b: sum[1], c: sum[2], d: sum[3] }
}

// Adds `more` if the lowest bit of `flag` is set.
inline fn add_if(edit sum: [u64; 4], more: [u64; 4], flag: u64) {
  for at in 0..4 { sum[at] ^= more[at] *% (flag & 1) }
}

inline fn times_x(p: [u64; 4]) -> [u64; 4] {
  var shifted = [
    p[0] <<% 1,
    p[1] <<% 1 | p[0] >> 63,
    p[2] <<% 1 | p[1] >> 63,
    p[3] <<% 1 | p[2] >> 63,
  ]
  add_if(edit shifted, characteristic, p[3] >> 63)
  shifted
}

fn product(p: [u64; 4], q: [u64; 4]) -> [u64; 4] {
  var sum = [u64(0); 4]
  for term in reverse 0..256 {
    sum = times_x(sum)
    add_if(edit sum, p, q[term / 64] >> (term % 64))
  }

  sum
}
