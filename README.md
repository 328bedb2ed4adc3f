# leaves

Separates a nested value into flat leaves and a reusable shape.
