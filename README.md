# pathrules

Matches many path patterns at once against a tree that arrives as open and close events.
