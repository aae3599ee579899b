# Writes the programs that the scripts share. None of this needs GNU time.

# Assembles standard input to the named file. A semicolon stands for a line break.
assemble() {
  tr ';' '\n' > source.asm
  "$PROGRAM" assemble source.asm -o "$1"
}

# Takes some instructions, how many hundreds of times to run them, and what to do after that.
repeat() {
  echo "top: $1; add c0 1; below c0 100 -> top; set c0 0; add c1 1; below c1 $2 -> top; $3"
}

# Takes the size of a batch, whose final part it sends as `last`.
sender() {
  echo "top: add c0 1; below c0 $1 -> plain; send last; set c0 0; jump top"
  echo "plain: send part; jump top"
}

# Takes the size of a batch, and the messages that it accepts for its final part.
receiver() {
  echo "top: add c0 1; below c0 $1 -> plain; receive $2; set c0 0; jump top"
  echo "plain: receive part -> top, last -> top"
}

# A routine that reads this many bits into c0 and c1, and then forgets them.
diagnosis() {
  echo 'set c0 0'
  for bit in $(seq 0 $(($1 - 1))); do
    echo "sense s -> d$bit; add c$((bit / 16)) $((1 << bit % 16)); d$bit:"
  done
  echo 'below c0 0 -> top; below c1 0 -> top; set c0 0; set c1 0'
}

seed=1

# Sets $drawn to a number below the one that it takes.
draw() {
  seed=$((seed * 48271 % 2147483647))
  drawn=$((seed % $1))
}

# Takes two instructions that pass messages, and sets $body to some code that uses them.
draw_body() {
  draw 4
  case $drawn in
    0) body=$1 ;;
    1) body="sense s -> top; $1" ;;
    2) body="sense s -> x; $2; x: $1" ;;
    3) body="move m; below c0 99 -> x; $1; x:" ;;
  esac
}

# Takes a file's name, two instructions that pass messages, how many sizes to draw from, and an
# ending. The smallest size runs its body up to 400 times, and each of the others doubles that.
draw_program() {
  draw_body "$2" "$3"
  draw "$4"
  draw $((4 << drawn))
  repeat "$body" $((drawn + 1)) "$5" | assemble "$1"
}
