// What the routes that list things in pages have in common.

pub type PageSize = Int where 1 <= it <= 200
