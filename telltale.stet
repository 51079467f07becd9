// A collection that gives every record a brief description that singles it out from the rest, and
// keeps those descriptions valid and steady as records come and go.

pub module

import ./src/description
import ./src/schema

pub type Description = description.Description
pub type Detail = description.Detail
pub type AttributeError = schema.AttributeError
