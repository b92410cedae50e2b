// What a call says, in each language.
import ./language { Language }
import ./storm { Days }

pub data Phrase { language: Language, text: Text, is_question: Bool = false }

pub fn greeting(language: Language, closure_days: Days) -> Phrase {
  text = match language {
    :english => "This is your meal service. Days without deliveries due to snow: {closure_days}."
    :spanish => "Le llama su servicio de comidas. Días sin entregas por la nieve: {closure_days}."
    :french =>
      "Ici votre service de repas. Jours sans livraison à cause de la neige : {closure_days}."
    :chinese => "这里是您的送餐服务。因为下雪，我们将停止送餐{closure_days}天。"
  }

  Phrase { language, text }
}

pub fn question(language: Language, name: Str) -> Phrase {
  text = match language {
    :english => "How many days of food does {name} have? "
      + "Press 0 to 9, or star if you don't know. Take your time."
    :spanish => "¿Para cuántos días tiene comida {name}? "
      + "Marque del 0 al 9, o asterisco si no lo sabe. Tómese su tiempo."
    :french => "Pour combien de jours {name} a de quoi manger ? "
      + "Tapez de 0 à 9, ou étoile si vous ne savez pas. Prenez votre temps."
    :chinese => "{name}的食物够吃几天？请按0到9，不知道请按星号键。请慢慢来。"
  }

  Phrase { language, text, is_question: true }
}

pub fn read_back(language: Language, name: Str, days: Days) -> Phrase {
  text = match language {
    :english => "Days of food for {name}: {days}."
    :spanish => "Días de comida para {name}: {days}."
    :french => "Jours de nourriture pour {name} : {days}."
    :chinese => "{name}的食物够吃{days}天。"
  }

  Phrase { language, text }
}

pub fn closing_question(language: Language) -> Phrase {
  text = match language {
    :english => "If that's right, press the pound key. To start again, press star."
    :spanish => "Si es correcto, marque la tecla numeral. Para empezar de nuevo, marque asterisco."
    :french => "Si c'est exact, tapez dièse. Pour recommencer, tapez étoile."
    :chinese => "如果正确，请按井号键。重新回答请按星号键。"
  }

  Phrase { language, text, is_question: true }
}
