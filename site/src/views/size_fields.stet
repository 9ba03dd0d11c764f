// A field for each size.
import ../rules/sizes { BySize, Quantity, SockSize }

// What's in the fields. A blank counts as zero.
pub data Typed { numbers: List<Quantity?> }

pub fn Typed.new(start: BySize) -> Typed {
  Typed {
    numbers: SockSize.all.map(size => if start.at(size) == 0 {
      none
    } else {
      some(start.at(size))
    }),
  }
}

pub fn Typed.quantities(self) -> BySize { BySize.from(size => @numbers[Int(size)] else 0) }

pub view SizeFields(legend: Str, edit typed: Typed, hints: [Text] = []) {
  <fieldset class="size-fields">
    <legend>{legend}</legend>
    for index, size in SockSize.all key size {
      <label>
        {size.label}
        <input
          aria-label={size.label}
          inputmode="numeric"
          placeholder="0"
          value={edit @typed.numbers[index]}
        />
        if hints.get(index) is some(hint) { <small>{hint}</small> }
      </label>
    }
  </fieldset>
}
