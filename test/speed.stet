// Every check that has a limit on its time. Each module in speed/ has one family of routines, so
// add a new check to its family, or give it a module of its own.
//
// To time just the routines of speed/methods.stet at another size, pass a power of two.
import random
import ./speed/block_sizes
import ./speed/doubling
import ./speed/methods
import ./speed/wrong_orders

fn main() {
  if Env.args() is [size] {
    methods.check(size.to_int() else panic("the size is a number"))
    return
  }

  methods.check(1 << 16)
  var rng = random.new(1)
  block_sizes.check(edit rng)
  doubling.check(edit rng)
  wrong_orders.check(edit rng)
}
