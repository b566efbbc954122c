// What a reader would call each symbol. portraits.txt shows each one under its name and its color,
// so that the names can be checked by eye, and no test needs the program's own table of them.

const portrait_file: Str = embed "portraits.txt"

pub data Portrait { name: Text, color: Text, drawing: Text }

pub const portraits: List<Portrait> = portrait_file.trim().split_text("\n\n").map(entry => {
  (caption, some(drawing)) = entry.cut('\n') else panic("a portrait has a caption")
  (name, some(color)) = caption.cut_text(", in ") else panic("a caption has a color")
  Portrait { name, color, drawing }
})

pub fn name_of(color: Str) -> Text {
  [found] = portraits.filter(portrait => portrait.color == color)
    else panic("each symbol has its own color")
  found.name
}
