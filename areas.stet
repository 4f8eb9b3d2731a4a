// The part of the image in which a station looks for the parcel.

must only panic explicitly

import ./frames { DepthImage }

// A rectangle of the image. Its columns and rows count from 0, and all four are part of it.
pub data WorkArea { first_column: u32, last_column: u32, first_row: u32, last_row: u32 }

// Whether there's no area, or it has a pixel and lies within the image.
pub spec fn is_good_area(work_area: WorkArea?, image: DepthImage) -> Bool {
  if work_area is some(area) {
    area.first_column <= area.last_column < image.width
      and area.first_row <= area.last_row < image.height
  }
}

pub fn WorkArea.fits(self, image: DepthImage) -> Bool {
  claim result == is_good_area(self, image)

  @first_column <= @last_column
    and @first_row <= @last_row
    and @last_column < image.width
    and @last_row < image.height
}

// Whether the pixel is in the area, if there is one.
pub spec fn is_in_area(pixel: Int, work_area: WorkArea?, width: Int) -> Bool {
  if work_area is some(area) {
    width > 0
      and area.first_column <= pixel % width <= area.last_column
      and area.first_row * width <= pixel < (area.last_row + 1) * width
  }
}

pub fn WorkArea.has(self, pixel: Size, width: Size) -> Bool {
  require width > 0
  claim result == is_in_area(pixel, self, width)

  @first_column <= pixel % width <= @last_column and @first_row <= pixel / width <= @last_row
}
