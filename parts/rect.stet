// A rectangle of lamps. Its place counts from the top left of the sign.
pub data Rect { left: Size, top: Size, width: Size, height: Size }

pub fn Rect.right(self) -> Int { @left + @width }
pub fn Rect.bottom(self) -> Int { @top + @height }

pub fn Rect.overlaps(self, other: Rect) -> Bool {
  max(@left, other.left) < min(@right(), other.right())
    and max(@top, other.top) < min(@bottom(), other.bottom())
}
