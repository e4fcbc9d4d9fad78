.buttons { flex-wrap: nowrap; justify-content: end; --gap: .25rem }
