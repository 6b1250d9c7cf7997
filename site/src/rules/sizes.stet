// The four sizes of grid that the student can choose.
import ./grid { Grid, Side }

pub table GridSize | label: Str | width: Side | height: Side {
  small            | "Small"    | 12          | 8
  medium           | "Medium"   | 24          | 16
  large            | "Large"    | 56          | 36
  vast             | "Vast"     | 128         | 80
}

pub fn GridSize.grid(self) -> Grid { Grid { width: @width, height: @height } }
