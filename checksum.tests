expect scramble(0) == 16294208416658607535
expect scramble(u64.max_value()) == 16490336266968443936
expect scramble(7046029254386353131) == 0

expect sum_scrambles([]) == 0
expect sum_scrambles([10, 20, 30]) == 16688022215603568420
expect sum_scrambles([10, 30]) == 12787243512127700376

expect "{Checksum { count: 2, sum: u64.max_value() }}" == "(2, 18446744073709551615)"
