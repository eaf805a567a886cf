textarea { width: 100%; height: 10rem; field-sizing: fixed; font-size: 0.85rem; tab-size: 6rem }
