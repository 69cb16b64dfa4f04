// Short ways to write the values that tests need.

import time { Date }
import ./statement { Period }

pub fn on(text: Str) -> Date { Date.parse(text) else panic("a test has a bad date") }

pub fn span(first: Str, last: Str) -> Period { Period { first: on(first), last: on(last) } }
