# Wine List Templates

An HTTP service that keeps one wine merchant's cellar, and prints price lists from it for restaurants, shops and private buyers.
