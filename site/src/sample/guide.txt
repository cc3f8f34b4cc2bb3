Question | Weight | Out of | What to look for
What would this scholarship change for you? | 9 | 5 | Up to 2 for a specific gap in their funding. | Up to 2 for a real difference that the award would make. | 1 for having tried other ways to close the gap.
Tell us about a time you didn't give up. | 6 | 5 | Up to 2 for a serious setback. | Up to 2 for what they did about it themselves. | 1 for something that they do differently now.
What have you done for the people around you? | 3 | 5 | Up to 2 for seeing a need and taking it on. | Up to 2 for keeping at it. | 1 for a result that outlasts them.
What do you plan to study, and why? | 2 | 5 | Up to 2 for a definite course and a reason. | Up to 2 for steps already taken. | 1 for an idea of what comes after.
