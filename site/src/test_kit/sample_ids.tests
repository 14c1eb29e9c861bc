// The ids of the sample's files, and of the files that a test adds to it.
pub const herbal = 1
pub const vault_copy = 2
pub const cropped_pages = 3
pub const web_images = 4
pub const thumbnails = 5
pub const exhibition_master = 6
pub const proofread_text = 7
pub const e_book = 8
pub const gazette = 9
pub const reading_room_edition = 10
pub const browsing_images = 11
pub const preservation_master = 12
pub const chart = 13
pub const restored_chart = 14
pub const catalog_image = 15
pub const tide_tables = 16
pub const page_images = 17
pub const reading_copy = 18

pub const first_added = 19
pub const second_added = 20
pub const third_added = 21
