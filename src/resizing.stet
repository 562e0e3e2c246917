// Resizes and compares pictures, for --widen.
import ./mask { Mask }
import ./picture { Picture, max_binary_digits, max_length }
import ./spelling

// The picture with another size, or none if it's edited, or an extract couldn't declare that.
pub fn resized(before: Picture, size: Int) -> Picture? {
  claim if result is some(after) {
    after.digits - after.scale == size
      and (after.usage, after.scale, after.is_signed)
        == (before.usage, before.scale, before.is_signed)
  }

  // COBOL counts an S and a V among a picture's symbols.
  claim (result is none) == match before.usage {
    :edited(_) => true
    :binary => size + before.scale > 18
    else => size + before.scale + Int(before.is_signed) + min(before.scale, 1) > 999_999_999
  }

  digits = size + before.scale
  symbols = digits + Int(before.is_signed) + Int(before.scale > 0)
  if before.usage is :edited(_) or symbols > max_length { return none }
  if before.usage is :binary and digits > max_binary_digits { return none }

  Picture { ..before, digits }
}

// This is the same for pictures that differ at most by an S, counting X(n) as 9(n).
pub fn twin_form(original: Picture) -> Picture {
  match original.usage {
    :text => Picture { ..original, usage: :zoned, is_signed: false }
    :zoned | :packed | :binary => Picture { ..original, is_signed: false }
    :edited(mask) => {
      Picture {
        ..original,
        usage: :edited(Mask { ..mask, spelling: spelling.counted(mask.spelling) }),
      }
    }
  }
}
