// The children who may turn up in a race. Nobody has a speed here, since that's dealt afresh for
// each race.
import json { Json }

pub type Hairstyle = pigtails | puffs | cap | ponytail | bob | beanie | bun | curls

pub table Child | title: Str | shirt: Literal | skin: Literal | hair: Literal | style: Hairstyle {
  ada           | "Ada"      | "#ff5a5f"      | "#f6c9a4"     | "#b4491f"     | :pigtails
  bisi          | "Bisi"     | "#2fd08a"      | "#8a5433"     | "#24160f"     | :puffs
  cleo          | "Cleo"     | "#3d9bff"      | "#eab68c"     | "#6b4423"     | :cap
  dita          | "Dita"     | "#ff9636"      | "#c68655"     | "#2a1a14"     | :ponytail
  emi           | "Emi"      | "#ff8fd0"      | "#f3d0ac"     | "#1c1a24"     | :bob
  fern          | "Fern"     | "#a77bff"      | "#fad7bd"     | "#e5b94e"     | :beanie
  gita          | "Gita"     | "#35dbe6"      | "#b27445"     | "#1f1512"     | :bun
  hope          | "Hope"     | "#f4f1e8"      | "#6f4128"     | "#3a2114"     | :curls
}

pub Child is Json
