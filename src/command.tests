expect parse("  HOST 3 ") == :enter(:host(:trio, none))
expect parse("host 4 9223372036854775807") == :enter(:host(:quartet, Int.max_value()))
expect parse("host 4 9223372036854775808") fails :bad_seed
expect parse("host 2 -1") fails :bad_seed
expect parse("host 1") fails :bad_host
expect parse("host 5") fails :bad_host
expect parse("join Tavolikemu") == :enter(:join("tavolikemu"))
expect parse("join") fails :bad_join
expect parse("say my first note is Pa") fails :unknown_command

expect parse("p") == :in_room(:act(:pluck_due_note))
expect parse("pluck") == :in_room(:act(:pluck_due_note))
expect parse("pluck Dha-") == :in_room(:act(:play(:pluck(:komal_dha))))
expect parse("pluck H") fails :bad_note
expect parse("pluck Sa Re") fails :bad_pluck
expect parse("retune 3 ma+") == :in_room(:act(:play(:retune(2, :tivra_ma))))
expect parse("r first Sa") == :in_room(:act(:play(:retune(0, :sa))))
expect parse("retune 4 Sa") fails :bad_retune
expect parse("retune Sa") fails :bad_retune
expect parse("notebook 12") == :in_room(:notebook_about(11))
expect parse("notebook -9223372036854775808") fails :bad_position
expect parse("write sa Re- GA") == :in_room(:act(:write([:sa, :komal_re, :ga])))
expect parse("write Sa ? Ga") fails :bad_note
