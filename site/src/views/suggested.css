ul { max-height: 11rem; margin: 0; padding: 0; overflow-y: auto; list-style: none; font-size: 0.88rem }
