#!/bin/sh
# Adds the package to a new program, and checks what that program can and can't call.
set -e
package=$PWD
work=$(mktemp -d)
trap 'rm -rf "$work"' EXIT

cd "$work"
stet new . tool empty
stet add "$package" toys/parrot

# Prints the nth block of this kind in README.md.
readme_block() {
  awk -v fence='```'"$1" -v n="$2" '/^```/ { inside = $0 == fence && ++seen == n; next } inside' \
    "$package/README.md"
}

# Each of README.md's programs prints what it's said to.
for n in 1 2; do
  readme_block stet $n > src/main.stet
  stet run > printed.txt
  readme_block text $n | diff - printed.txt
done

# Writes a program that loads README.md's network, and runs this line on its layer.
write_program() {
  cat > src/main.stet <<END
import toys/parrot { Neuron, PlainLayer }

fn main() {
  rom = parrot.pack([
    PlainLayer {
      neurons: [
        Neuron { weights: [1, 0, 0, 0, -1, 1, 1] },
        Neuron { weights: [0, -1, 0, 0, 0, 0, -1], bias: 10 },
      ],
    },
  ])

  network = parrot.load(rom)
  var sums = [i32(0), 2_147_483_647]
  for layer in network.layers() {
    $1
    Console.print("{sums[0]} {sums[1]} {layer.weights.weight(1, 6)} {layer.bias(1)} {layer.shift}")
  }
}
END
}

status=0

# Takes a line that mustn't compile, since it uses a hidden name.
refuse() {
  write_program "$1"
  if stet check > check.txt 2>&1 || ! grep -q 'error: not-public' check.txt; then
    echo "This wasn't refused for using a hidden name: $1"
    cat check.txt
    status=1
  fi
}

write_program 'layer.weights.multiply([1, 2, 3, 4, 5, 6, 7], edit sums)'
[ "$(stet run)" = "9 -9 -1 10 0" ]

refuse 'parrot.Matrix.new(5, 2, [250, 0]).multiply([1, 2, 3, 4, 5], edit sums)'
refuse 'parrot.Matrix(5, 2, [250, 0]).multiply([1, 2, 3, 4, 5], edit sums)'
refuse 'sums[layer.weights.find_impossible_byte() else 0] = 1'
refuse 'layer.shift_and_add_biases(edit sums)'

# A least volume that's out of range stops the program, even if it's only known at run time.
cat > src/main.stet <<'END'
import toys/parrot/whistle

fn main() {
  least = Env.args()[0].to_int() else panic("it's a number")
  _ = whistle.Stream.new(least_volume: least)
  Console.print("accepted")
}
END

stet build src/main.stet --dev -o least
for least in 0 32767; do [ "$(./least $least)" = accepted ]; done
for least in -1 32768; do
  if ./least $least > least.txt 2>&1 || ! grep -q "stopped: Where" least.txt; then
    echo "A least volume of $least wasn't refused."
    cat least.txt
    status=1
  fi
done

# The package lists just the calls that README.md offers. Only `load` makes weights out of bytes,
# and none takes sums to work on. A record that ends in … has a private field, so no importer can
# build one.
cat > offered.txt <<'END'
data Neuron { weights: List<Trit>, bias: i16 = 0 }
data PlainLayer { neurons: List<Neuron>, shift: Shift = 0 }
data Report { command: Command, start: Int, end: Int }
fn Layer.bias
fn Listener.hear
fn Listener.new
fn Matrix.multiply
fn Matrix.weight
fn Network.layers
fn Network.unpack
fn Runner.new
fn Runner.run
fn Stream.listen
fn Stream.new
fn Stream.restart
fn features
fn load
fn pack
type Layer { pub readonly weights: Matrix, pub readonly shift: Shift, … }
type Layers { … }
type Listener { … }
type Matrix { pub readonly input_count: Width, pub readonly output_count: Width, … }
type Network { pub readonly input_count: Width, pub readonly output_count: Width, … }
type Runner { pub readonly network: Network, … }
type Stream { … }
END

cd "$package"
for module in $(grep -l '^pub module' *.stet); do stet doc "$module"; done |
  sed -nE 's/^(pub|export) ([a-z]+ )*(fn [A-Za-z0-9_.]+|(type|data) [A-Za-z0-9]+ \{[^}]*\}).*/\3/p' |
  LC_ALL=C sort | diff "$work/offered.txt" - || status=1

exit $status
