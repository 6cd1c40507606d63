// Reduces database statements to their shapes, so that a log can be grouped without showing values.

pub module

import ./shape/conventions
import ./shape/dialect

pub type Conventions = conventions.Conventions
pub type Quote = conventions.Quote
pub type Quoted = conventions.Quoted
pub type Comment = conventions.Comment
pub type Commented = conventions.Commented
pub type Dialect = dialect.Dialect
pub type InvalidConventions = dialect.InvalidConventions
