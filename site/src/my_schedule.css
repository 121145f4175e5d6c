.goals li { scroll-margin-top: 5rem }
