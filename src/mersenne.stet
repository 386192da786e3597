// The primes in 2^n - 1. For some degrees n they're built in, and for any other a caller can give
// them. README.md calls a degree covered in either case.

import big { Nat }

import ./all_ones
import ./primality { is_prime }

// Each n from 129 to 19,937 for which 2^n - 1 is prime.
const prime_exponents: [Size; 12] = [
  521, 607, 1279, 2203, 2281, 3217, 4253, 4423, 9689, 9941, 11_213, 19_937,
]

pub fn has_built_in_primes(n: Size) -> Bool {
  n is 1..=128 | 256 | 512 | 1024 or prime_exponents.has(n)
}

// The package's own list of the primes in 2^n - 1, which has each of them once.
pub fn built_in_primes(n: Size) -> List<Nat> {
  require has_built_in_primes(n)

  if prime_exponents.has(n) { return [all_ones.of_length(n)] }

  var found = List<Nat>()
  for divisor in 1..=n {
    if n % divisor != 0 { continue }
    for digits in new_primes(divisor).words() {
      found.push(Nat.parse_decimal(digits) else panic("a prime isn't in decimal"))
    }
  }

  found
}

// The primes in 2^n - 1, or none if n isn't covered. `given` is only read if they aren't built in.
pub fn built_in_or_given_primes(n: Size, given: [Nat]) -> List<Nat>? {
  require n >= 1
  claim if given.is_empty() { (result is not none) == has_built_in_primes(n) }

  if has_built_in_primes(n) { built_in_primes(n) } else { given_primes(n, given) }
}

// Picks the primes in 2^n - 1 out of a caller's list, if it has them all. Anything else is ignored,
// even if it isn't prime.
pub fn given_primes(n: Size, given: [Nat]) -> List<Nat>? {
  require n >= 1
  claim if given.is_empty() and n > 1 { result is none }
  claim if result is some(used) {
    every prime in used { given.has(prime) and is_prime(prime) }
  }

  var divisors = List<Divisor>(), seen = Set<Nat>()
  for candidate in given {
    invariant every divisor in divisors { given.has(divisor.base) }

    if not all_ones.has_divisor(n, candidate) or seen.has(candidate) { continue }
    power = all_ones.greatest_dividing_power(n, candidate)
    divisors.push(Divisor { base: candidate, power })
    seen.add(candidate)
  }

  // Testing a huge prime takes minutes, so none is tested unless they could be enough.
  if not are_enough(divisors, n) { return none }
  divisors.retain(divisor => is_prime(divisor.base))
  if are_enough(divisors, n) { divisors.map(divisor => divisor.base) } else { none }
}

// A number that divides 2^n - 1, and its greatest power that does.
data Divisor { base: Nat, power: Nat }

// Whether the powers' product is a multiple of 2^n - 1. If the bases are different primes, that
// means that none is missing.
fn are_enough(divisors: [Divisor], n: Size) -> Bool {
  require n >= 1

  var product = Nat.from_u64(1)
  for divisor in divisors { product = all_ones.reduce(product.mul(divisor.power), n) }
  product.bit_length() == n and product.count_ones() == n
}

// The primes that divide 2^n - 1 and no smaller such number. There are none for 1 and 6.
table new_primes(n: Size) -> Str {
  2    => "3"
  3    => "7"
  4    => "5"
  5    => "31"
  7    => "127"
  8    => "17"
  9    => "73"
  10   => "11"
  11   => "23 89"
  12   => "13"
  13   => "8191"
  14   => "43"
  15   => "151"
  16   => "257"
  17   => "131071"
  18   => "19"
  19   => "524287"
  20   => "41"
  21   => "337"
  22   => "683"
  23   => "47 178481"
  24   => "241"
  25   => "601 1801"
  26   => "2731"
  27   => "262657"
  28   => "29 113"
  29   => "233 1103 2089"
  30   => "331"
  31   => "2147483647"
  32   => "65537"
  33   => "599479"
  34   => "43691"
  35   => "71 122921"
  36   => "37 109"
  37   => "223 616318177"
  38   => "174763"
  39   => "79 121369"
  40   => "61681"
  41   => "13367 164511353"
  42   => "5419"
  43   => "431 9719 2099863"
  44   => "397 2113"
  45   => "631 23311"
  46   => "2796203"
  47   => "2351 4513 13264529"
  48   => "97 673"
  49   => "4432676798593"
  50   => "251 4051"
  51   => "103 2143 11119"
  52   => "53 157 1613"
  53   => "6361 69431 20394401"
  54   => "87211"
  55   => "881 3191 201961"
  56   => "15790321"
  57   => "32377 1212847"
  58   => "59 3033169"
  59   => "179951 3203431780337"
  60   => "61 1321"
  61   => "2305843009213693951"
  62   => "715827883"
  63   => "92737 649657"
  64   => "641 6700417"
  65   => "145295143558111"
  66   => "67 20857"
  67   => "193707721 761838257287"
  68   => "137 953 26317"
  69   => "10052678938039"
  70   => "281 86171"
  71   => "228479 48544121 212885833"
  72   => "433 38737"
  73   => "439 2298041 9361973132609"
  74   => "1777 25781083"
  75   => "100801 10567201"
  76   => "229 457 525313"
  77   => "581283643249112959"
  78   => "22366891"
  79   => "2687 202029703 1113491139767"
  80   => "4278255361"
  81   => "2593 71119 97685839"
  82   => "83 8831418697"
  83   => "167 57912614113275649087721"
  84   => "1429 14449"
  85   => "9520972806333758431"
  86   => "2932031007403"
  87   => "4177 9857737155463"
  88   => "353 2931542417"
  89   => "618970019642690137449562111"
  90   => "18837001"
  91   => "911 112901153 23140471537"
  92   => "277 1013 1657 30269"
  93   => "658812288653553079"
  94   => "283 165768537521"
  95   => "191 420778751 30327152671"
  96   => "193 22253377"
  97   => "11447 13842607235828485645766393"
  98   => "4363953127297"
  99   => "199 153649 33057806959"
  100  => "101 8101 268501"
  101  => "7432339208719 341117531003194129"
  102  => "307 2857 6529"
  103  => "2550183799 3976656429941438590393"
  104  => "858001 308761441"
  105  => "29191 106681 152041"
  106  => "107 28059810762433"
  107  => "162259276829213363391578010288127"
  108  => "246241 279073"
  109  => "745988807 870035986098720987332873"
  110  => "2971 48912491"
  111  => "321679 26295457 319020217"
  112  => "5153 54410972897"
  113  => "3391 23279 65993 1868569 1066818132868207"
  114  => "571 160465489"
  115  => "14951 4036961 2646507710984041"
  116  => "107367629 536903681"
  117  => "937 6553 86113 7830118297"
  118  => "2833 37171 1824726041"
  119  => "239 20231 62983048367 131105292137"
  120  => "4562284561"
  121  => "727 1786393878363164227858270210279"
  122  => "768614336404564651"
  123  => "3887047 177722253954175633"
  124  => "5581 8681 49477 384773"
  125  => "269089806001 4710883168879506001"
  126  => "77158673929"
  127  => "170141183460469231731687303715884105727"
  128  => "274177 67280421310721"
  256  => "59649589127497217 5704689200685129054721"
  512  => "1238926361552897 93461639715357977769163558199606896584051237541638188580280321"
  1024 => "2424833 7455602825647884208337395736200454918783366342657 741640062627530801524787141901937474059940781097519023905821316144415759504705008092818711693940737"
  else => ""
}
