// Picks a dish from those that a guest of this age may have.
import ../rules/dishes { DishId }
import ../rules/guests { Age }
import ../store

pub view DishSelect(dish: DishId?, age: Age, on.choose: DishId?, ...select) {
  shown = store.plan.dish_allowed(dish, age).map(id => Int(id))

  <select ... value={shown} on.change={on.choose(value.map(id => DishId(id)))}>
    <option value="">{dishes.not_chosen}</option>
    for id, offered in store.plan.menu key id {
      if offered.suits(age) { <option value="{Int(id)}">{offered.name}</option> }
    }
  </select>
}
