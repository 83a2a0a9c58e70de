// An option word with named flags, small mode fields and consistency rules.

pub module

import ./overrides

pub type Override = overrides.Override
