// Shows that the tables and the grammar agree, by walking both along a line a token at a time.

part of grammar

import ../meaning { Reading, reading }
import ../positions { Layout, layout }

pub proof fn tables_agree(line: [u8], convention: Convention) {
  claim is_same_ending(scan(line, convention), line, convention)

  agree_from(line, 0, nothing_yet(), convention)
}

proof fn agree_from(line: [u8], at: Int, scanned: Scan, convention: Convention) {
  require 0 <= at <= line.size, is_in_step(scanned, line, at, convention)
  decreases line.size - at
  claim is_same_ending(scan_from(line, at, scanned, convention), line, convention)

  if at < line.size {
    match convention {
      :posix => posix_agrees(line, at, scanned)
      :windows => windows_agrees(line, at, scanned)
      :doubled => doubled_agrees(line, at, scanned)
    }

    token = token_at(line, at, scanned.open, convention)
    agree_from(line, at + token.size, after_token(scanned, token.kind, at), convention)
  }
}

proof fn posix_agrees(line: [u8], at: Int, scanned: Scan) {
  require 0 <= at < line.size, is_in_step(scanned, line, at, :posix)
  claim stays_in_step(scanned, line, at, :posix)

  positions.one_more_byte(line, at, :posix)
  if at + 1 < line.size { positions.one_more_byte(line, at + 1, :posix) }
}

proof fn doubled_agrees(line: [u8], at: Int, scanned: Scan) {
  require 0 <= at < line.size, is_in_step(scanned, line, at, :doubled)
  claim stays_in_step(scanned, line, at, :doubled)

  positions.one_more_byte(line, at, :doubled)
  if at + 1 < line.size { positions.one_more_byte(line, at + 1, :doubled) }
}

proof fn windows_agrees(line: [u8], at: Int, scanned: Scan) {
  require 0 <= at < line.size, is_in_step(scanned, line, at, :windows)
  claim stays_in_step(scanned, line, at, :windows)

  run = backslashes_from(line, at)
  if run > 0 {
    run_is_held(line, at, at + run)
    if at + run < line.size { positions.one_more_byte(line, at + run, :windows) }
  } else {
    positions.one_more_byte(line, at, :windows)
    if at + 1 < line.size { positions.one_more_byte(line, at + 1, :windows) }
  }
}

proof fn run_is_held(line: [u8], start: Int, end: Int) {
  require 0 <= start < end <= line.size, every i in start..end { line[i] == '\\' }
  decreases end

  spec before = reading(line[..start], :windows)

  claim reading(line[..end], :windows) == Reading {
    ..before,
    place: if before.place is :quoted(_) { before.place } else { :bare },
    held: before.held + end - start,
  }

  claim layout(line[..end], :windows) == layout(line[..start], :windows)

  positions.one_more_byte(line, end - 1, :windows)
  if start < end - 1 { run_is_held(line, start, end - 1) }
}
