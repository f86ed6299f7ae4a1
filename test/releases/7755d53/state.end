
752318243 3486 8 2 1837
