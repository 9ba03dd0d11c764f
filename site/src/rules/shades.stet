// The dyehouse's colour card.

pub table Shade | label: Str       | color: Literal {
  navy          | "Atlantic navy"  | "#27407c"
  blue          | "Azulejo blue"   | "#4f8fd6"
  green         | "Minho green"    | "#3f7d58"
  yellow        | "Tram yellow"    | "#e8b230"
  terracotta    | "Terracotta"     | "#cf6a43"
  wine          | "Port wine"      | "#86284a"
  pink          | "Almond blossom" | "#eaa9b8"
  brown         | "Cork brown"     | "#96704a"
  grey          | "Granite grey"   | "#858b94"
  black         | "Basalt black"   | "#2a2a30"
}
