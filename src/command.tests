expect parse("  HOST 3 ") == :enter(:host(:trio, none))
expect parse("host 4 9223372036854775807") == :enter(:host(:quartet, Int.max_value()))
expect parse("host 4 9223372036854775808") fails :bad_seed
expect parse("host 2 -1") fails :bad_seed
expect parse("host 1") fails :bad_host
expect parse("host 5") fails :bad_host
expect parse("join Tavolikemu") == :enter(:join("tavolikemu"))
expect parse("join") fails :bad_join
expect parse("say my first note is Pa") fails :unknown_command

expect parse("p") == :in_room(:act(:pluck_due_note))
expect parse("pluck") == :in_room(:act(:pluck_due_note))
expect parse("pluck Dha-") == :in_room(:act(:play(:pluck(:komal_dha))))
expect parse("pluck H") fails :bad_note
expect parse("pluck Sa Re") fails :bad_pluck
expect parse("retune 3 ma+") == :in_room(:act(:play(:retune(2, :tivra_ma))))
expect parse("r first Sa") == :in_room(:act(:play(:retune(0, :sa))))
expect parse("retune 4 Sa") fails :bad_retune
expect parse("retune Sa") fails :bad_retune
expect parse("notebook 12") == :in_room(:notebook_about(11))
expect parse("notebook -9223372036854775808") fails :bad_position
expect parse("write sa Re- GA") == :in_room(:act(:write([:sa, :komal_re, :ga])))
expect parse("write Sa ? Ga") fails :bad_note
expect parse("StandIn") == :in_room(:call_stand_ins)
expect parse("standin Bilal") fails :unknown_command

expect parse(" NAME\tMcKay \r") == :in_room(:give_name("McKay"))
expect parse("name name") == :in_room(:give_name("name"))
expect parse("name Q") == :in_room(:give_name("Q"))

test "a name has only the letters A to Z" {
  letters = "ABCDEFGHIJKLMNOPQRSTUVWXYZabcdefghijklmnopqrstuvwxyz"
  for code in 0..0x300 {
    middle = Char.of(u32(code)) else panic("these are all characters")
    line = "name A{middle}z"
    if letters.contains("{middle}") {
      expect parse(line) is :in_room(:give_name(name)) and name == "A{middle}z"
    } else {
      expect parse(line) fails :bad_name
    }
  }
}

// Each of these is a word of a move, or a slip of the finger away from one.
const verbs: List<Text> = [
  "p", "pluck", "r", "retune", "pp", "pluc", "plucks", "pluckSa", "r1", "n",
]

const words: List<Text> = ["", "Sa", "Ga-", "1", "third", "0", "4", "Sa-", "Ga+", "G", "-", "Sa,"]

test "a line is a move only if every word of it is right" {
  verb = each(verbs)
  is_pluck = verb == "p" or verb == "pluck"
  is_retune = verb == "r" or verb == "retune"
  for first in words {
    for second in words {
      for third in words {
        line = "{verb} {first} {second} {third}"
        is_right = match line.words().list()[1..] {
          [] | ["Sa" | "Ga-"] => is_pluck
          ["1" | "third", "Sa" | "Ga-"] => is_retune
          else => false
        }

        is_move = (parse(line) is :in_room(:act(_))) catch _ { false }
        expect is_move == is_right
      }
    }
  }
}
