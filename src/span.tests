import ./fixtures { user_write }
import ./table_text { parse }

fn range(first: Address, last: Address) -> Range { Range { first, last } }

// Maps the first two pages with these entries.
fn two_pages(first: Str, second: Str) -> Contents {
  parse("directory\n0x0 PWU 0x1\ntable 0x1\n0x0 {first}\n0x1 {second}")
}

test "an access that ends at its page's last byte needs no second walk" {
  spanned = follow(two_pages("PWU 0xfffff", "--- 0x0"), user_write(0xff0, 16))
  expect spanned.second is none and spanned.outcome == :one_range(range(0xffff_fff0, 0xffff_ffff))
}

test "the bytes past a page's end land in the next page's frame" {
  expect follow(two_pages("PWU 0xfffff", "PWU 0x0"), user_write(0xff1, 16)).outcome
    == :two_ranges(range(0xffff_fff1, 0xffff_ffff), range(0, 0))
  expect follow(two_pages("PWU 0x7", "PWU 0x7"), user_write(0xfff, 4)).outcome
    == :two_ranges(range(0x7fff, 0x7fff), range(0x7000, 0x7002))
  expect follow(two_pages("PWU 0x7", "PWU 0x8"), user_write(0xffe, 4)).outcome
    == :one_range(range(0x7ffe, 0x8001))
}

test "either page can fault, and the first is asked first" {
  access = user_write(0xfff, 2)
  expect follow(two_pages("PWU 0x7", "P-U 0x8"), access).outcome
    == :of_byte(:fault(0x1000, :page_table, :write))

  spanned = follow(two_pages("PW- 0x7", "--- 0x8"), access)
  expect spanned.second is none and spanned.outcome == :of_byte(:fault(0xfff, :page_table, :user))
}

test "the next page can be under another directory entry" {
  tables = "table 0x1\n0x3ff PWU 0x7\ntable 0x2\n0x0 PWU 0x5\ndirectory\n0x0 PWU 0x1\n"
  access = user_write(0x3f_fffc, 8)
  expect follow(parse(tables), access).outcome
    == :of_byte(:fault(0x40_0000, :directory, :not_present))
  expect follow(parse(tables + "0x1 PWU 0x2"), access).outcome
    == :two_ranges(range(0x7ffc, 0x7fff), range(0x5000, 0x5003))
}

test "a 4 MB page is left only at its own end" {
  memory = parse("cr3 0x0\n0x0: 0x00800087 0x00000087")
  inside = follow(memory, user_write(0xffe, 4))
  expect inside.second is none
  expect inside.outcome == :one_range(range(0x80_0ffe, 0x80_1001))
  expect follow(memory, user_write(0x3f_fffe, 4)).outcome
    == :two_ranges(range(0xbf_fffe, 0xbf_ffff), range(0, 1))
}

test "nothing is decided unless each page that's reached is" {
  access = user_write(0x3f_fffe, 4)
  expect follow(parse("cr3 0x0\n0x0: 0x00000087"), access).outcome == :of_byte(:unknown_word(4))
  expect follow(parse("cr3 0x0\n0x0: 0x00000087 0x00002087"), access).outcome
    == :of_byte(:depends_on_processor)
  expect follow(parse("cr3 0x0\n0x4: 0x00000000"), access).outcome == :of_byte(:unknown_word(0))
}
