expect parse("  HOST 3 ") == :enter(:host(:trio, none))
expect parse("host 4 9223372036854775807") == :enter(:host(:quartet, Int.max_value()))
expect parse("host 4 9223372036854775808") fails :bad_seed
expect parse("host 2 -1") fails :bad_seed
expect parse("host 1") fails :bad_host
expect parse("host 5") fails :bad_host
expect parse("join Tavolikemu") == :enter(:join("tavolikemu"))
expect parse("join") fails :bad_join
expect parse("say my first note is Pa") fails :unknown_command
