// What there is to eat, and who may have it.
import json { Json }
import ./guests { Age, Name }

pub const not_chosen = "Not chosen"

pub type DishId = distinct Int

pub data Dish is Json { name: Name, is_for_children: Bool = false }

pub fn Dish.suits(self, age: Age) -> Bool {
  match age {
    :adult => not @is_for_children
    :child => true
    :baby => false
  }
}
