// Facts about `floor_mod`.

pub proof fn multiple_is_ignored(number: Int, times: Int, modulus: Int) {
  require modulus >= 1
  claim (number + times * modulus).floor_mod(modulus) == number.floor_mod(modulus)
}

pub proof fn remainders_stay_equal(first: Int, second: Int, added: Int, modulus: Int) {
  require modulus >= 1, first.floor_mod(modulus) == second.floor_mod(modulus)
  claim (first + added).floor_mod(modulus) == (second + added).floor_mod(modulus)
}
