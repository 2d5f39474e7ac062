# abbreviations
A Stet package that finds where abbreviations are defined in a collection of texts, and ranks what
each later use may stand for.
