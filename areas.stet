// The part of the image in which a station looks for the parcel.

must only panic explicitly

import ./frames { DepthImage }

// A rectangle of the image. Its columns and rows count from 0, and all four are part of it.
pub data WorkArea { first_column: u32, last_column: u32, first_row: u32, last_row: u32 }

// Whether there's no area, or it has a pixel and lies within the image.
pub spec fn is_good_area(work_area: WorkArea?, image: DepthImage) -> Bool {
  if work_area is some(area) {
    area.first_column <= area.last_column < image.width
      and area.first_row <= area.last_row < image.height
  }
}

pub fn WorkArea.fits(self, image: DepthImage) -> Bool {
  claim result == is_good_area(self, image)

  @first_column <= @last_column
    and @first_row <= @last_row
    and @last_column < image.width
    and @last_row < image.height
}
